annotation,scan,x,y,z,text
A1,corridor,0.2,1.5,-1,Rubble fill
A2,antechamber,-1200,500,-900,"Couch, gilded"
A3,burial,-50,20,201,North wall: opening of the mouth
A4,burial,0,-30,-198,Seal on the blocked doorway
A5,treasury,0,-2,-3,Canopic shrine
A6,annexe,0.5,0.5,-1,Oil jars
