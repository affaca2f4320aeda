{"seed":3,"kit":{"tricks":["snatch","empty_cone"],"paddle":"short","helpers":[]},"spent":0,"ledger":[{"visitors":220,"buyers":26,"watchers":29,"passed":165,"walked_away":9,"takings":239}],"memories":[{"seen":[]},{"seen":[]},{"seen":[]},{"seen":[]},{"seen":[]},{"seen":[]},{"seen":[]},{"seen":[]},{"seen":[]},{"seen":[]},{"seen":[]},{"seen":[]},{"seen":[]},{"seen":[]},{"seen":[]},{"seen":[]},{"seen":[]},{"seen":[["snatch",3],["empty_cone",3]]},{"seen":[]},{"seen":[]},{"seen":[]},{"seen":[["snatch",4],["empty_cone",4]]},{"seen":[]},{"seen":[]},{"seen":[]},{"seen":[]},{"seen":[["snatch",1],["empty_cone",1]]},{"seen":[["snatch",1],["empty_cone",1]]},{"seen":[]},{"seen":[]},{"seen":[]},{"seen":[]},{"seen":[]},{"seen":[]},{"seen":[]},{"seen":[]},{"seen":[]},{"seen":[]},{"seen":[]},{"seen":[]},{"seen":[]},{"seen":[]},{"seen":[]},{"seen":[]},{"seen":[]},{"seen":[]},{"seen":[]},{"seen":[]},{"seen":[]},{"seen":[]},{"seen":[]},{"seen":[["empty_cone",1]]},{"seen":[]},{"seen":[]},{"seen":[]},{"seen":[]},{"seen":[]},{"seen":[]},{"seen":[]},{"seen":[["empty_cone",4],["snatch",3]]},{"seen":[]},{"seen":[]},{"seen":[]},{"seen":[]},{"seen":[]},{"seen":[["snatch",1]]},{"seen":[]},{"seen":[["empty_cone",4],["snatch",3]]},{"seen":[]},{"seen":[]},{"seen":[]},{"seen":[["empty_cone",1],["snatch",1]]},{"seen":[]},{"seen":[]},{"seen":[]},{"seen":[["empty_cone",1]]},{"seen":[]},{"seen":[]},{"seen":[]},{"seen":[]},{"seen":[["snatch",1]]},{"seen":[["snatch",1]]},{"seen":[["empty_cone",3],["snatch",3]]},{"seen":[]},{"seen":[]},{"seen":[]},{"seen":[]},{"seen":[]},{"seen":[]},{"seen":[]},{"seen":[["empty_cone",1]]},{"seen":[]},{"seen":[]},{"seen":[["empty_cone",1]]},{"seen":[]},{"seen":[]},{"seen":[]},{"seen":[]},{"seen":[]},{"seen":[]},{"seen":[]},{"seen":[]},{"seen":[]},{"seen":[]},{"seen":[]},{"seen":[]},{"seen":[]},{"seen":[]},{"seen":[]},{"seen":[]},{"seen":[]},{"seen":[]},{"seen":[]},{"seen":[["empty_cone",5],["snatch",4]]},{"seen":[]},{"seen":[]},{"seen":[]},{"seen":[]},{"seen":[["snatch",1]]},{"seen":[]}]}