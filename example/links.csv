link,scan,reference,x,y,z,rotation,error_mm
L1,corridor,entrance-bolt,0,4,1.5,0 0 0,1
L2,antechamber,corridor,0,6,0,90 0 0,2
L3,burial,antechamber,0,6000,0,1 0 0 0 0 1 0 1 0,2
L4,treasury,burial,400,0,0,90 0 0,2
L5,antechamber,entrance-bolt,0.003,10.004,1.5,90.02 0 0,5
L6,treasury,antechamber,4000,6042,0,90.3 0 0,10
L7,annexe,antechamber,-4000,-2000,0,-1 0 0 0 1 0 0 0 1,2
