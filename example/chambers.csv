chamber,floor,ceiling,outline
Corridor,170,172.3,492 999; 500 999; 500 1001; 492 1001
Antechamber,170,172.8,488 996; 492 996; 492 1004; 488 1004
Burial chamber,169,172.8,486 1004; 492 1004; 492 1008; 486 1008
Treasury,169,172.3,492 1004; 496 1004; 496 1008; 492 1008
