scan,unit,axes
corridor,m,RFU
antechamber,mm,RFU
burial,cm,RUF
treasury,ft,RUB
annexe,m,RFU
