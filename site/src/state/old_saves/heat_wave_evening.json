{"morning":{"seed":3,"kit":{"tricks":["snatch","empty_cone","flip","bell","windmill","stretch"],"paddle":"grand","helpers":["tea_seller","scooper","usher","cashier"]},"spent":3470,"ledger":[{"visitors":220,"buyers":23,"watchers":32,"passed":165,"walked_away":4,"takings":314},{"visitors":260,"buyers":23,"watchers":57,"passed":180,"walked_away":11,"takings":343},{"visitors":300,"buyers":28,"watchers":84,"passed":188,"walked_away":21,"takings":479},{"visitors":220,"buyers":34,"watchers":46,"passed":140,"walked_away":7,"takings":649},{"visitors":440,"buyers":36,"watchers":159,"passed":245,"walked_away":27,"takings":822},{"visitors":270,"buyers":35,"watchers":118,"passed":117,"walked_away":16,"takings":925}],"memories":[{"seen":[["snatch",2],["empty_cone",2],["flip",1]]},{"seen":[["flip",1],["snatch",1]]},{"seen":[["snatch",3],["windmill",2],["empty_cone",2],["flip",1],["bell",1]]},{"seen":[["snatch",3],["empty_cone",2],["flip",2],["bell",2]]},{"seen":[["snatch",1],["empty_cone",1]]},{"seen":[["empty_cone",3],["flip",2],["snatch",3],["bell",2]]},{"seen":[["snatch",2],["empty_cone",2],["flip",2],["bell",2],["windmill",1]]},{"seen":[["bell",3],["snatch",3],["empty_cone",2],["flip",2]]},{"seen":[["flip",3],["bell",1],["snatch",1],["empty_cone",1]]},{"seen":[["snatch",3],["empty_cone",3],["flip",3],["bell",2]]},{"seen":[["flip",6],["snatch",3],["empty_cone",3],["bell",1]]},{"seen":[["empty_cone",3],["snatch",3],["flip",3],["bell",2]]},{"seen":[["snatch",2],["empty_cone",2],["flip",2],["bell",2],["windmill",1]]},{"seen":[]},{"seen":[["windmill",2],["snatch",2],["empty_cone",2],["flip",2],["bell",1]]},{"seen":[["snatch",3],["empty_cone",3],["flip",3],["bell",2]]},{"seen":[["empty_cone",5],["flip",6],["bell",5],["snatch",5]]},{"seen":[["snatch",6],["empty_cone",7],["flip",4],["bell",2],["windmill",1]]},{"seen":[["empty_cone",1],["flip",2],["snatch",1],["bell",1]]},{"seen":[["empty_cone",4],["flip",3],["snatch",2],["bell",2]]},{"seen":[["snatch",4],["empty_cone",3],["flip",3]]},{"seen":[["snatch",6],["empty_cone",5],["flip",2],["bell",1],["windmill",1]]},{"seen":[["empty_cone",2],["snatch",1],["flip",1]]},{"seen":[["flip",5],["bell",5],["windmill",3],["snatch",3],["empty_cone",3]]},{"seen":[["flip",4],["snatch",2],["empty_cone",2],["bell",3]]},{"seen":[["snatch",4],["flip",2],["bell",3],["empty_cone",2]]},{"seen":[["snatch",2],["empty_cone",2],["flip",2],["bell",2],["windmill",1]]},{"seen":[["snatch",5],["empty_cone",3],["flip",4],["bell",3],["windmill",1]]},{"seen":[["flip",1]]},{"seen":[["flip",2],["bell",2],["snatch",2],["empty_cone",2]]},{"seen":[["snatch",4],["empty_cone",4],["flip",4],["bell",2]]},{"seen":[["snatch",1],["empty_cone",1]]},{"seen":[["empty_cone",3],["flip",1],["bell",1],["snatch",2]]},{"seen":[["empty_cone",3],["flip",2],["bell",2],["windmill",2],["snatch",2]]},{"seen":[["empty_cone",1],["flip",1],["snatch",2],["bell",1],["windmill",1]]},{"seen":[["empty_cone",1],["flip",1]]},{"seen":[["bell",2],["windmill",2],["snatch",2],["empty_cone",2],["flip",1]]},{"seen":[["empty_cone",4],["flip",3],["snatch",3],["bell",1],["windmill",1]]},{"seen":[["empty_cone",1],["flip",1],["bell",1]]},{"seen":[["flip",3],["empty_cone",2],["bell",2],["windmill",1],["snatch",1]]},{"seen":[["bell",1],["windmill",1]]},{"seen":[["flip",2],["bell",2],["empty_cone",1]]},{"seen":[]},{"seen":[["snatch",3],["empty_cone",4],["flip",3]]},{"seen":[["flip",2]]},{"seen":[["flip",1]]},{"seen":[["empty_cone",1],["flip",1],["bell",1],["windmill",1]]},{"seen":[["snatch",3],["empty_cone",3],["flip",3],["bell",2]]},{"seen":[["bell",3],["snatch",2],["empty_cone",2],["flip",2]]},{"seen":[["empty_cone",3],["flip",2],["snatch",3]]},{"seen":[["flip",1],["snatch",1],["empty_cone",1]]},{"seen":[["snatch",3],["flip",2],["empty_cone",1]]},{"seen":[["flip",3],["bell",2],["snatch",2],["empty_cone",2]]},{"seen":[["bell",4],["snatch",4],["empty_cone",4],["flip",5],["windmill",1]]},{"seen":[["flip",3],["bell",2],["snatch",3],["empty_cone",3]]},{"seen":[["bell",1],["snatch",1],["empty_cone",1]]},{"seen":[["flip",2],["bell",2],["windmill",2],["snatch",2],["empty_cone",2]]},{"seen":[["snatch",1],["empty_cone",1],["flip",1],["bell",1]]},{"seen":[]},{"seen":[["snatch",6],["empty_cone",7],["flip",3],["bell",1]]},{"seen":[["bell",1]]},{"seen":[["flip",3],["bell",3],["windmill",3],["snatch",3],["empty_cone",3]]},{"seen":[]},{"seen":[["bell",2],["windmill",2],["snatch",2],["empty_cone",2],["flip",1]]},{"seen":[["flip",3],["snatch",4],["empty_cone",3]]},{"seen":[["empty_cone",4],["bell",2],["snatch",2],["flip",1]]},{"seen":[["snatch",3],["bell",2],["windmill",2],["empty_cone",1],["flip",1]]},{"seen":[["empty_cone",5],["snatch",5]]},{"seen":[["snatch",2],["empty_cone",3],["flip",2],["bell",2]]},{"seen":[["flip",2],["bell",2],["windmill",2],["snatch",2],["empty_cone",1]]},{"seen":[["flip",2],["bell",2],["windmill",2],["snatch",2],["empty_cone",1]]},{"seen":[["empty_cone",4],["flip",2],["bell",2],["snatch",2]]},{"seen":[["flip",2],["snatch",2],["empty_cone",1]]},{"seen":[["empty_cone",2],["flip",2],["windmill",2],["snatch",2],["bell",1]]},{"seen":[["flip",1],["snatch",1],["empty_cone",1]]},{"seen":[["empty_cone",5],["snatch",4],["flip",3]]},{"seen":[["empty_cone",3],["flip",3],["bell",3],["windmill",3],["snatch",3]]},{"seen":[["snatch",4],["empty_cone",5],["flip",3],["bell",3],["windmill",1]]},{"seen":[["bell",3],["snatch",3],["empty_cone",3],["flip",2],["windmill",1]]},{"seen":[["snatch",5],["empty_cone",3],["flip",3],["bell",1]]},{"seen":[["snatch",2],["empty_cone",3],["flip",2],["bell",2]]},{"seen":[["empty_cone",6],["snatch",6],["flip",5],["bell",4],["windmill",1]]},{"seen":[["snatch",1]]},{"seen":[["flip",4],["snatch",3],["empty_cone",4],["bell",2]]},{"seen":[["flip",4],["snatch",5],["empty_cone",5],["bell",2],["windmill",2]]},{"seen":[["bell",3],["snatch",3],["empty_cone",3],["flip",3]]},{"seen":[]},{"seen":[["flip",3],["snatch",2],["empty_cone",2]]},{"seen":[["flip",4],["bell",4],["windmill",3],["snatch",3],["empty_cone",3]]},{"seen":[["empty_cone",1],["flip",1],["bell",1]]},{"seen":[["empty_cone",4],["snatch",4],["flip",3],["bell",1],["windmill",2]]},{"seen":[["empty_cone",3],["windmill",4],["bell",3],["snatch",2],["flip",2]]},{"seen":[["bell",3],["snatch",2],["flip",2],["windmill",1],["empty_cone",1]]},{"seen":[["bell",3],["snatch",2],["empty_cone",3],["flip",2],["windmill",1]]},{"seen":[["flip",2],["bell",1],["snatch",1]]},{"seen":[["snatch",1],["empty_cone",2],["flip",1],["bell",1]]},{"seen":[["snatch",3],["empty_cone",4],["flip",4],["bell",3]]},{"seen":[["bell",4],["snatch",3],["empty_cone",3],["flip",4],["windmill",1]]},{"seen":[["snatch",1]]},{"seen":[["empty_cone",1],["flip",1]]},{"seen":[]},{"seen":[["bell",1],["snatch",1],["empty_cone",1],["flip",1]]},{"seen":[["flip",1]]},{"seen":[["snatch",1],["empty_cone",1],["flip",1]]},{"seen":[["snatch",3],["empty_cone",2],["flip",3],["bell",3],["windmill",1]]},{"seen":[["bell",2],["windmill",1],["snatch",1],["empty_cone",1],["flip",1]]},{"seen":[["bell",4],["snatch",4],["empty_cone",4],["flip",3],["windmill",1]]},{"seen":[["snatch",4],["empty_cone",4],["flip",3],["bell",3],["windmill",1]]},{"seen":[["empty_cone",4],["bell",4],["snatch",3],["flip",3],["windmill",1]]},{"seen":[["empty_cone",2],["flip",2],["windmill",2],["snatch",2],["bell",1]]},{"seen":[["flip",4],["bell",4],["windmill",4],["snatch",3],["empty_cone",3]]},{"seen":[["flip",3],["snatch",2],["empty_cone",2]]},{"seen":[["empty_cone",1]]},{"seen":[["snatch",4],["empty_cone",4],["flip",1]]},{"seen":[["flip",3],["bell",2],["windmill",2],["snatch",2],["empty_cone",2]]},{"seen":[["snatch",2],["empty_cone",2],["flip",1],["bell",1],["windmill",1]]},{"seen":[["flip",3],["bell",2],["snatch",2],["empty_cone",3]]},{"seen":[["empty_cone",3],["flip",3],["bell",3],["snatch",2]]},{"seen":[["snatch",3],["flip",2],["empty_cone",2]]},{"seen":[["empty_cone",3],["flip",3],["bell",2],["snatch",3]]}]},"plans":[{"counts":[5,2,1,1,1]}]}