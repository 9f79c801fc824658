{"entries":[{"p":[0,"Digit1",0,60,[],[45,57],{"pace":"every_eight","style":"rolling","position":0,"count":1}]},{"l":[40,"Digit1"]},{"p":[0,"Digit2",1,62,[64,65],[],null]},{"l":[80,"Digit2"]},{"p":[30,"Digit5",4,69,[64,72],[52],null]},{"l":[120,"Digit5"]},{"p":[60,"Digit2",1,64,[60,57],[],null]},{"l":[40,"Digit2"]},{"p":[90,"Digit1",0,62,[60,59],[60],null]},{"l":[80,"Digit1"]},{"p":[120,"Digit2",1,64,[69,67],[],null]},{"l":[120,"Digit2"]},{"p":[0,"Digit5",4,69,[72,76],[57],null]},{"l":[40,"Digit5"]},{"p":[30,"Digit2",1,64,[60,57],[],null]},{"l":[80,"Digit2"]},{"p":[60,"Digit2",1,65,[],[45,53],{"pace":"every_eight","style":"rolling","position":1,"count":1}]},{"l":[120,"Digit2"]},{"p":[90,"Digit3",2,67,[69,71],[],null]},{"l":[40,"Digit3"]},{"i":72},{"p":[120,"Digit6",5,84,[81,89],[48],null]},{"l":[80,"Digit6"]},{"p":[0,"Digit3",2,81,[77,72],[],null]},{"l":[120,"Digit3"]},{"p":[30,"Digit2",1,79,[77,76],[57],null]},{"l":[40,"Digit2"]},{"p":[60,"Digit3",2,81,[84,83],[],null]},{"l":[80,"Digit3"]},{"p":[90,"Digit6",5,84,[89,93],[53],null]},{"l":[120,"Digit6"]},{"p":[120,"Digit3",2,81,[77,72],[],null]},{"l":[40,"Digit3"]},{"p":[0,"Digit3",2,79,[],[36,48],{"pace":"every_eight","style":"rolling","position":2,"count":1}]},{"l":[80,"Digit3"]},{"p":[30,"Digit4",3,81,[83,84],[],null]},{"l":[120,"Digit4"]},{"p":[60,"Digit7",6,84,[88,91],[43],null]},{"l":[40,"Digit7"]},{"p":[90,"Digit4",3,79,[76,72],[],null]},{"l":[80,"Digit4"]},{"p":[120,"Digit3",2,76,[77,74],[52],null]},{"l":[120,"Digit3"]},{"p":[0,"Digit4",3,79,[77,81],[],null]},{"l":[40,"Digit4"]},{"p":[30,"Digit7",6,84,[88,91],[48],null]},{"l":[80,"Digit7"]},{"p":[60,"Digit4",3,79,[76,72],[],null]},{"l":[120,"Digit4"]},{"p":[90,"Digit4",3,79,[],[43,55],{"pace":"every_eight","style":"rolling","position":3,"count":1}]},{"l":[40,"Digit4"]},{"p":[120,"Digit5",4,81,[83,84],[],null]},{"l":[80,"Digit5"]},{"p":[0,"Digit8",7,86,[83,89],[50],null]},{"l":[120,"Digit8"]},{"p":[30,"Digit5",4,83,[79,77],[],null]},{"l":[40,"Digit5"]},{"p":[60,"Digit4",3,81,[79,77],[59],null]},{"l":[80,"Digit4"]},{"p":[90,"Digit5",4,83,[86,84],[],null]},{"l":[120,"Digit5"]},{"p":[120,"Digit8",7,89,[86,91],[53],null]},{"l":[40,"Digit8"]},{"p":[0,"Digit5",4,83,[86,79],[],null]},{"l":[80,"Digit5"]},{"p":[30,"Digit5",4,84,[],[45,57],{"pace":"every_eight","style":"rolling","position":0,"count":1}]},{"l":[120,"Digit5"]},{"p":[60,"Digit6",5,86,[88,89],[],null]},{"l":[40,"Digit6"]},{"p":[90,"Digit1",0,76,[81,72],[52],null]},{"l":[80,"Digit1"]},{"p":[120,"Digit6",5,84,[88,81],[],{"pace":"every_eight","style":"rolling","position":0,"count":4,"jump":"down"}]},{"l":[120,"Digit6"]},{"i":81},{"p":[0,"Digit5",4,69,[71,67],[60],{"pace":"every_eight","style":"rolling","position":0,"count":5}]},{"l":[40,"Digit5"]},{"p":[30,"Digit6",5,71,[72,74],[],null]},{"l":[80,"Digit6"]},{"p":[60,"Digit1",0,64,[60,57],[57],null]},{"l":[120,"Digit1"]},{"p":[90,"Digit6",5,72,[76,69],[],null]},{"l":[40,"Digit6"]},{"p":[120,"Digit6",5,72,[],[45,53],{"pace":"every_eight","style":"rolling","position":1,"count":1}]},{"l":[80,"Digit6"]},{"p":[0,"Digit7",6,74,[76,77],[],null]},{"l":[120,"Digit7"]},{"p":[30,"Digit2",1,65,[69,60],[48],null]},{"l":[40,"Digit2"]},{"p":[60,"Digit7",6,72,[77,69],[],null]},{"l":[80,"Digit7"]},{"p":[90,"Digit6",5,69,[71,67],[57],null]},{"l":[120,"Digit6"]},{"p":[120,"Digit7",6,71,[72,74],[],null]},{"l":[40,"Digit7"]},{"p":[0,"Digit2",1,60,[65,57],[53],null]},{"l":[80,"Digit2"]},{"p":[30,"Digit7",6,69,[72,65],[],null]},{"l":[120,"Digit7"]},{"p":[60,"Digit7",6,67,[],[36,48],{"pace":"every_eight","style":"rolling","position":2,"count":1}]},{"l":[40,"Digit7"]},{"p":[90,"Digit8",7,69,[71,72],[],null]},{"l":[80,"Digit8"]},{"p":[120,"Digit3",2,60,[64,55],[43],null]},{"l":[120,"Digit3"]},{"p":[0,"Digit8",7,67,[72,64],[],null]},{"l":[40,"Digit8"]},{"p":[30,"Digit7",6,64,[65,62],[52],null]},{"l":[80,"Digit7"]},{"p":[60,"Digit8",7,67,[65,69],[],null]},{"l":[120,"Digit8"]},{"p":[90,"Digit3",2,60,[55,64],[48],null]},{"l":[40,"Digit3"]},{"p":[120,"Digit8",7,67,[72,64],[],null]},{"l":[80,"Digit8"]},{"p":[0,"Digit8",7,67,[],[43,55],{"pace":"every_eight","style":"rolling","position":3,"count":1}]},{"l":[120,"Digit8"]},{"p":[30,"Digit1",0,53,[50,55],[],null]},{"l":[40,"Digit1"]},{"p":[60,"Digit4",3,59,[55,62],[50],null]},{"l":[80,"Digit4"]},{"p":[90,"Digit1",0,55,[53,50],[],null]},{"l":[120,"Digit1"]},{"i":71},{"p":[120,"Digit8",7,83,[79,86],[59],null]},{"l":[40,"Digit8"]},{"p":[0,"Digit1",0,67,[71,65],[],null]},{"l":[80,"Digit1"]},{"p":[30,"Digit4",3,71,[74,77],[53],null]},{"l":[120,"Digit4"]},{"p":[60,"Digit1",0,67,[65,62],[],null]},{"l":[40,"Digit1"]},{"p":[90,"Digit1",0,69,[],[45,57],{"pace":"every_eight","style":"rolling","position":0,"count":1}]},{"l":[80,"Digit1"]},{"p":[120,"Digit2",1,71,[72,74],[],null]},{"l":[120,"Digit2"]},{"p":[0,"Digit5",4,76,[72,81],[52],null]},{"l":[40,"Digit5"]},{"p":[30,"Digit2",1,72,[69,64],[],null]},{"l":[80,"Digit2"]},{"p":[60,"Digit1",0,69,[71,67],[60],null]},{"l":[120,"Digit1"]},{"p":[90,"Digit2",1,71,[72,74],[],null]},{"l":[40,"Digit2"]},{"p":[120,"Digit5",4,76,[72,81],[57],null]},{"l":[80,"Digit5"]},{"p":[0,"Digit2",1,72,[69,64],[],null]},{"l":[120,"Digit2"]},{"p":[30,"Digit2",1,72,[],[45,53],{"pace":"every_eight","style":"rolling","position":1,"count":1}]},{"l":[40,"Digit2"]},{"p":[60,"Digit3",2,74,[76,77],[],null]},{"l":[80,"Digit3"]},{"p":[90,"Digit6",5,77,[81,84],[48],null]},{"l":[120,"Digit6"]},{"p":[120,"Digit3",2,72,[69,65],[],null]},{"l":[40,"Digit3"]},{"p":[0,"Digit2",1,69,[71,67],[57],null]},{"l":[80,"Digit2"]},{"p":[30,"Digit3",2,71,[72,74],[],null]},{"l":[120,"Digit3"]},{"p":[60,"Digit6",5,77,[72,81],[53],null]},{"l":[40,"Digit6"]},{"p":[90,"Digit3",2,72,[69,65],[],null]},{"l":[80,"Digit3"]},{"p":[120,"Digit3",2,72,[],[36,48],{"pace":"every_eight","style":"rolling","position":2,"count":1}]},{"l":[120,"Digit3"]},{"p":[0,"Digit4",3,74,[76,77],[],null]},{"l":[40,"Digit4"]},{"p":[30,"Digit7",6,79,[76,84],[43],null]},{"l":[80,"Digit7"]},{"p":[60,"Digit4",3,76,[72,67],[],null]},{"l":[120,"Digit4"]},{"p":[90,"Digit3",2,74,[72,71],[52],null]},{"l":[40,"Digit3"]},{"p":[120,"Digit4",3,76,[79,77],[],{"pace":"every_eight","style":"rolling","position":2,"count":6,"jump":"down"}]},{"l":[80,"Digit4"]},{"p":[0,"Digit7",6,79,[84,88],[48],null]},{"l":[120,"Digit7"]},{"i":76},{"p":[30,"Digit4",3,64,[60,55],[],{"pace":"every_eight","style":"rolling","position":2,"count":8}]},{"l":[40,"Digit4"]},{"p":[60,"Digit4",3,65,[],[43,55],{"pace":"every_eight","style":"rolling","position":3,"count":1}]},{"l":[80,"Digit4"]},{"p":[90,"Digit5",4,67,[69,71],[],null]},{"l":[120,"Digit5"]},{"p":[120,"Digit8",7,71,[74,77],[50],null]},{"l":[40,"Digit8"]},{"p":[0,"Digit5",4,67,[65,62],[],null]},{"l":[80,"Digit5"]},{"p":[30,"Digit4",3,65,[64,62],[59],null]},{"l":[120,"Digit4"]},{"p":[60,"Digit5",4,67,[69,71],[],null]},{"l":[40,"Digit5"]},{"p":[90,"Digit8",7,71,[74,77],[53],null]},{"l":[80,"Digit8"]},{"p":[120,"Digit5",4,67,[65,62],[],null]},{"l":[120,"Digit5"]},{"p":[0,"Digit5",4,69,[],[45,57],{"pace":"every_eight","style":"rolling","position":0,"count":1}]},{"l":[40,"Digit5"]},{"p":[30,"Digit6",5,71,[72,74],[],null]},{"l":[80,"Digit6"]},{"p":[60,"Digit1",0,64,[60,57],[52],null]},{"l":[120,"Digit1"]},{"p":[90,"Digit6",5,72,[76,69],[],null]},{"l":[40,"Digit6"]},{"p":[120,"Digit5",4,69,[71,67],[60],null]}],"place":{"pace":"every_eight","style":"rolling","position":0,"count":5},"song":"Am F/A C G7","stamp":0}