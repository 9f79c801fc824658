{"entries":[{"p":[0,"Digit3",2,62,[64,65],[],{"pace":"every_eight","style":"rolling","position":1,"count":2}]},{"l":[40,"Digit3"]},{"p":[30,"Digit6",5,65,[69,72],[48],null]},{"l":[80,"Digit6"]},{"p":[60,"Digit3",2,60,[57,53],[],null]},{"l":[120,"Digit3"]},{"p":[90,"Digit2",1,57,[59,55],[57],null]},{"l":[40,"Digit2"]},{"p":[120,"Digit3",2,59,[60,62],[],null]},{"l":[80,"Digit3"]},{"p":[0,"Digit6",5,65,[60,69],[53],null]},{"l":[120,"Digit6"]},{"p":[30,"Digit3",2,60,[57,53],[],null]},{"l":[40,"Digit3"]},{"p":[60,"Digit3",2,60,[],[36,48],{"pace":"every_eight","style":"rolling","position":2,"count":1}]},{"l":[80,"Digit3"]},{"p":[90,"Digit4",3,62,[64,65],[],null]},{"l":[120,"Digit4"]},{"i":67},{"p":[120,"Digit7",6,79,[76,84],[43],null]},{"l":[40,"Digit7"]},{"p":[0,"Digit4",3,76,[72,67],[],null]},{"l":[80,"Digit4"]},{"p":[30,"Digit3",2,74,[72,71],[52],null]},{"l":[120,"Digit3"]},{"p":[60,"Digit4",3,76,[79,77],[],null]},{"l":[40,"Digit4"]},{"p":[90,"Digit7",6,79,[84,88],[48],null]},{"l":[80,"Digit7"]},{"p":[120,"Digit4",3,76,[72,67],[],null]},{"l":[120,"Digit4"]},{"p":[0,"Digit4",3,77,[],[43,55],{"pace":"every_eight","style":"rolling","position":3,"count":1}]},{"l":[40,"Digit4"]},{"p":[30,"Digit5",4,79,[81,83],[],null]},{"l":[80,"Digit5"]},{"p":[60,"Digit8",7,83,[86,89],[50],null]},{"l":[120,"Digit8"]},{"p":[90,"Digit5",4,79,[77,74],[],null]},{"l":[40,"Digit5"]},{"p":[120,"Digit4",3,77,[76,74],[59],null]},{"l":[80,"Digit4"]},{"p":[0,"Digit5",4,79,[81,83],[],null]},{"l":[120,"Digit5"]},{"p":[30,"Digit8",7,83,[86,89],[53],null]},{"l":[40,"Digit8"]},{"p":[60,"Digit5",4,79,[77,74],[],null]},{"l":[80,"Digit5"]},{"p":[90,"Digit5",4,81,[],[45,57],{"pace":"every_eight","style":"rolling","position":0,"count":1}]},{"l":[120,"Digit5"]},{"p":[120,"Digit6",5,83,[84,86],[],null]},{"l":[40,"Digit6"]},{"p":[0,"Digit1",0,76,[72,69],[52],null]},{"l":[80,"Digit1"]},{"p":[30,"Digit6",5,84,[88,81],[],null]},{"l":[120,"Digit6"]},{"p":[60,"Digit5",4,81,[83,79],[60],null]},{"l":[40,"Digit5"]},{"p":[90,"Digit6",5,83,[84,86],[],null]},{"l":[80,"Digit6"]},{"p":[120,"Digit1",0,76,[72,69],[57],null]},{"l":[120,"Digit1"]},{"p":[0,"Digit6",5,84,[88,81],[],null]},{"l":[40,"Digit6"]},{"p":[30,"Digit6",5,84,[],[45,53],{"pace":"every_eight","style":"rolling","position":1,"count":1}]},{"l":[80,"Digit6"]},{"p":[60,"Digit7",6,86,[88,89],[],null]},{"l":[120,"Digit7"]},{"p":[90,"Digit2",1,77,[81,72],[48],null]},{"l":[40,"Digit2"]},{"p":[120,"Digit7",6,84,[89,81],[],{"pace":"every_eight","style":"rolling","position":1,"count":4,"jump":"down"}]},{"l":[80,"Digit7"]},{"i":81},{"p":[0,"Digit6",5,69,[71,67],[57],{"pace":"every_eight","style":"rolling","position":1,"count":5}]},{"l":[120,"Digit6"]},{"p":[30,"Digit7",6,71,[72,74],[],null]},{"l":[40,"Digit7"]},{"p":[60,"Digit2",1,60,[65,57],[53],null]},{"l":[80,"Digit2"]},{"p":[90,"Digit7",6,69,[72,65],[],null]},{"l":[120,"Digit7"]},{"p":[120,"Digit7",6,67,[],[36,48],{"pace":"every_eight","style":"rolling","position":2,"count":1}]},{"l":[40,"Digit7"]},{"p":[0,"Digit8",7,69,[71,72],[],null]},{"l":[80,"Digit8"]},{"p":[30,"Digit3",2,60,[64,55],[43],null]},{"l":[120,"Digit3"]},{"p":[60,"Digit8",7,67,[72,64],[],null]},{"l":[40,"Digit8"]},{"p":[90,"Digit7",6,64,[65,62],[52],null]},{"l":[80,"Digit7"]},{"p":[120,"Digit8",7,67,[65,69],[],null]},{"l":[120,"Digit8"]},{"p":[0,"Digit3",2,60,[55,64],[48],null]},{"l":[40,"Digit3"]},{"p":[30,"Digit8",7,67,[72,64],[],null]},{"l":[80,"Digit8"]},{"p":[60,"Digit8",7,67,[],[43,55],{"pace":"every_eight","style":"rolling","position":3,"count":1}]},{"l":[120,"Digit8"]},{"p":[90,"Digit1",0,53,[50,55],[],null]},{"l":[40,"Digit1"]}],"place":{"pace":"every_eight","style":"rolling","position":3,"count":2},"stamp":12013565}