marker,east,north,up,heading
entrance-bolt,500,1000,170,270
