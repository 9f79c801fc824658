{"entries":[{"l":[80,"Digit5"]},{"p":[0,"Digit6",5,71,[72,74],[],{"pace":"every_eight","style":"rolling","position":0,"count":6}]},{"l":[120,"Digit6"]},{"p":[30,"Digit1",0,64,[60,57],[57],null]},{"l":[40,"Digit1"]},{"p":[60,"Digit6",5,72,[76,69],[],null]},{"l":[80,"Digit6"]},{"p":[90,"Digit6",5,72,[],[45,53],{"pace":"every_eight","style":"rolling","position":1,"count":1}]},{"l":[120,"Digit6"]},{"p":[120,"Digit7",6,74,[76,77],[],null]},{"l":[40,"Digit7"]},{"p":[0,"Digit2",1,65,[69,60],[48],null]},{"l":[80,"Digit2"]},{"p":[30,"Digit7",6,72,[77,69],[],null]},{"l":[120,"Digit7"]},{"p":[60,"Digit6",5,69,[71,67],[57],null]},{"l":[40,"Digit6"]},{"p":[90,"Digit7",6,71,[72,74],[],null]},{"l":[80,"Digit7"]},{"p":[120,"Digit2",1,60,[65,57],[53],{"pace":"every_eight","style":"rolling","position":1,"count":7,"jump":"up"}]},{"l":[120,"Digit2"]},{"i":69},{"p":[0,"Digit7",6,81,[84,77],[],{"pace":"every_eight","style":"rolling","position":1,"count":8}]},{"l":[40,"Digit7"]},{"p":[30,"Digit7",6,79,[],[36,48],{"pace":"every_eight","style":"rolling","position":2,"count":1}]},{"l":[80,"Digit7"]},{"p":[60,"Digit8",7,81,[83,84],[],null]},{"l":[120,"Digit8"]},{"p":[90,"Digit3",2,72,[76,67],[43],null]},{"l":[40,"Digit3"]},{"p":[120,"Digit8",7,79,[84,76],[],null]},{"l":[80,"Digit8"]},{"p":[0,"Digit7",6,76,[77,74],[52],null]},{"l":[120,"Digit7"]},{"p":[30,"Digit8",7,79,[77,81],[],null]},{"l":[40,"Digit8"]},{"p":[60,"Digit3",2,72,[67,76],[48],null]},{"l":[80,"Digit3"]},{"p":[90,"Digit8",7,79,[84,76],[],null]},{"l":[120,"Digit8"]},{"p":[120,"Digit8",7,79,[],[43,55],{"pace":"every_eight","style":"rolling","position":3,"count":1}]},{"l":[40,"Digit8"]},{"p":[0,"Digit1",0,65,[62,67],[],null]},{"l":[80,"Digit1"]},{"p":[30,"Digit4",3,71,[67,74],[50],null]},{"l":[120,"Digit4"]},{"p":[60,"Digit1",0,67,[65,62],[],null]},{"l":[40,"Digit1"]},{"p":[90,"Digit8",7,83,[79,86],[59],null]},{"l":[80,"Digit8"]},{"p":[120,"Digit1",0,67,[71,65],[],null]},{"l":[120,"Digit1"]},{"p":[0,"Digit4",3,71,[74,77],[53],null]},{"l":[40,"Digit4"]},{"p":[30,"Digit1",0,67,[65,62],[],null]},{"l":[80,"Digit1"]},{"p":[60,"Digit1",0,69,[],[45,57],{"pace":"every_eight","style":"rolling","position":0,"count":1}]},{"l":[120,"Digit1"]},{"p":[90,"Digit2",1,71,[72,74],[],null]},{"l":[40,"Digit2"]},{"p":[120,"Digit5",4,76,[72,81],[52],null]},{"l":[80,"Digit5"]},{"p":[0,"Digit2",1,72,[69,64],[],null]},{"l":[120,"Digit2"]},{"p":[30,"Digit1",0,69,[71,67],[60],null]},{"l":[40,"Digit1"]},{"p":[60,"Digit2",1,71,[72,74],[],null]},{"l":[80,"Digit2"]},{"p":[90,"Digit5",4,76,[72,81],[57],null]},{"l":[120,"Digit5"]},{"i":72},{"p":[120,"Digit2",1,60,[57,52],[],null]},{"l":[40,"Digit2"]},{"p":[0,"Digit2",1,60,[],[45,53],{"pace":"every_eight","style":"rolling","position":1,"count":1}]},{"l":[80,"Digit2"]},{"p":[30,"Digit3",2,62,[64,65],[],null]},{"l":[120,"Digit3"]},{"p":[60,"Digit6",5,65,[69,72],[48],null]},{"l":[40,"Digit6"]},{"p":[90,"Digit3",2,60,[57,53],[],null]},{"l":[80,"Digit3"]},{"p":[120,"Digit2",1,57,[59,55],[57],null]},{"l":[120,"Digit2"]},{"p":[0,"Digit3",2,59,[60,62],[],null]},{"l":[40,"Digit3"]},{"p":[30,"Digit6",5,65,[60,69],[53],null]},{"l":[80,"Digit6"]},{"p":[60,"Digit3",2,60,[57,53],[],null]},{"l":[120,"Digit3"]},{"p":[90,"Digit3",2,60,[],[36,48],{"pace":"every_eight","style":"rolling","position":2,"count":1}]},{"l":[40,"Digit3"]},{"p":[120,"Digit4",3,62,[64,65],[],null]},{"l":[80,"Digit4"]},{"p":[0,"Digit7",6,67,[64,72],[43],null]},{"l":[120,"Digit7"]},{"p":[30,"Digit4",3,64,[60,55],[],null]},{"l":[40,"Digit4"]},{"p":[60,"Digit3",2,62,[60,59],[52],null]},{"l":[80,"Digit3"]},{"p":[90,"Digit4",3,64,[67,65],[],null]},{"l":[120,"Digit4"]},{"p":[120,"Digit7",6,67,[72,76],[48],null]},{"l":[40,"Digit7"]},{"p":[0,"Digit4",3,64,[60,55],[],null]},{"l":[80,"Digit4"]},{"p":[30,"Digit4",3,65,[],[43,55],{"pace":"every_eight","style":"rolling","position":3,"count":1}]},{"l":[120,"Digit4"]},{"p":[60,"Digit5",4,67,[69,71],[],null]},{"l":[40,"Digit5"]},{"p":[90,"Digit8",7,71,[74,77],[50],null]},{"l":[80,"Digit8"]},{"p":[120,"Digit5",4,67,[65,62],[],null]},{"l":[120,"Digit5"]},{"p":[0,"Digit4",3,65,[64,62],[59],null]},{"l":[40,"Digit4"]},{"p":[30,"Digit5",4,67,[69,71],[],null]},{"l":[80,"Digit5"]},{"p":[60,"Digit8",7,71,[74,77],[53],null]},{"l":[120,"Digit8"]},{"p":[90,"Digit5",4,67,[65,62],[],null]},{"l":[40,"Digit5"]},{"p":[120,"Digit5",4,69,[],[45,57],{"pace":"every_eight","style":"rolling","position":0,"count":1,"jump":"up"}]},{"l":[80,"Digit5"]},{"i":71},{"p":[0,"Digit6",5,83,[84,86],[],{"pace":"every_eight","style":"rolling","position":0,"count":2}]},{"l":[120,"Digit6"]},{"p":[30,"Digit1",0,76,[72,69],[52],null]},{"l":[40,"Digit1"]},{"p":[60,"Digit6",5,84,[88,81],[],null]},{"l":[80,"Digit6"]},{"p":[90,"Digit5",4,81,[83,79],[60],null]},{"l":[120,"Digit5"]},{"p":[120,"Digit6",5,83,[84,86],[],null]},{"l":[40,"Digit6"]},{"p":[0,"Digit1",0,76,[72,69],[57],null]},{"l":[80,"Digit1"]},{"p":[30,"Digit6",5,84,[88,81],[],null]},{"l":[120,"Digit6"]},{"p":[60,"Digit6",5,84,[],[45,53],{"pace":"every_eight","style":"rolling","position":1,"count":1}]},{"l":[40,"Digit6"]},{"p":[90,"Digit7",6,86,[88,89],[],null]},{"l":[80,"Digit7"]},{"p":[120,"Digit2",1,77,[81,72],[48],null]},{"l":[120,"Digit2"]},{"p":[0,"Digit7",6,84,[89,81],[],null]},{"l":[40,"Digit7"]},{"p":[30,"Digit6",5,81,[83,79],[57],null]},{"l":[80,"Digit6"]},{"p":[60,"Digit7",6,83,[84,86],[],null]},{"l":[120,"Digit7"]},{"p":[90,"Digit2",1,72,[77,69],[53],null]},{"l":[40,"Digit2"]},{"p":[120,"Digit7",6,81,[84,77],[],null]},{"l":[80,"Digit7"]},{"p":[0,"Digit7",6,79,[],[36,48],{"pace":"every_eight","style":"rolling","position":2,"count":1}]},{"l":[120,"Digit7"]},{"p":[30,"Digit8",7,81,[83,84],[],null]},{"l":[40,"Digit8"]},{"p":[60,"Digit3",2,72,[76,67],[43],null]},{"l":[80,"Digit3"]},{"p":[90,"Digit8",7,79,[84,76],[],null]},{"l":[120,"Digit8"]},{"p":[120,"Digit7",6,76,[77,74],[52],null]},{"l":[40,"Digit7"]},{"p":[0,"Digit8",7,79,[77,81],[],null]},{"l":[80,"Digit8"]},{"p":[30,"Digit3",2,72,[67,76],[48],null]},{"l":[120,"Digit3"]},{"p":[60,"Digit8",7,79,[84,76],[],null]},{"l":[40,"Digit8"]},{"p":[90,"Digit8",7,79,[],[43,55],{"pace":"every_eight","style":"rolling","position":3,"count":1}]},{"l":[80,"Digit8"]},{"i":65},{"p":[120,"Digit1",0,53,[50,55],[],null]},{"l":[120,"Digit1"]},{"p":[0,"Digit4",3,59,[55,62],[50],null]},{"l":[40,"Digit4"]},{"p":[30,"Digit1",0,55,[53,50],[],null]},{"l":[80,"Digit1"]},{"p":[60,"Digit8",7,71,[67,74],[59],null]},{"l":[120,"Digit8"]},{"p":[90,"Digit1",0,55,[59,53],[],null]},{"l":[40,"Digit1"]},{"p":[120,"Digit4",3,59,[62,65],[53],null]},{"l":[80,"Digit4"]},{"p":[0,"Digit1",0,55,[53,50],[],null]},{"l":[120,"Digit1"]},{"p":[30,"Digit1",0,57,[],[45,57],{"pace":"every_eight","style":"rolling","position":0,"count":1}]},{"l":[40,"Digit1"]},{"p":[60,"Digit2",1,59,[60,62],[],null]},{"l":[80,"Digit2"]},{"p":[90,"Digit5",4,64,[60,69],[52],null]},{"l":[120,"Digit5"]},{"p":[120,"Digit2",1,60,[57,52],[],null]},{"l":[40,"Digit2"]},{"p":[0,"Digit1",0,57,[59,55],[60],null]},{"l":[80,"Digit1"]},{"p":[30,"Digit2",1,59,[60,62],[],null]},{"l":[120,"Digit2"]},{"p":[60,"Digit5",4,64,[60,69],[57],null]},{"l":[40,"Digit5"]},{"p":[90,"Digit2",1,60,[57,52],[],null]},{"l":[80,"Digit2"]},{"p":[120,"Digit2",1,60,[],[45,53],{"pace":"every_eight","style":"rolling","position":1,"count":1}]},{"l":[120,"Digit2"]}],"place":{"pace":"every_eight","style":"rolling","position":1,"count":1},"stamp":1560753437}