{"seed":3,"kit":{"tricks":["snatch","empty_cone"],"paddle":"short","helpers":[]},"spent":0,"ledger":[{"visitors":220,"buyers":19,"watchers":37,"passed":164,"walked_away":12,"takings":241}],"memories":[{"seen":[]},{"seen":[]},{"seen":[]},{"seen":[]},{"seen":[]},{"seen":[]},{"seen":[]},{"seen":[]},{"seen":[]},{"seen":[]},{"seen":[]},{"seen":[["empty_cone",1],["snatch",1]]},{"seen":[]},{"seen":[]},{"seen":[]},{"seen":[]},{"seen":[]},{"seen":[["snatch",5],["empty_cone",4]]},{"seen":[]},{"seen":[]},{"seen":[]},{"seen":[["snatch",5],["empty_cone",5]]},{"seen":[]},{"seen":[]},{"seen":[]},{"seen":[]},{"seen":[["empty_cone",3],["snatch",2]]},{"seen":[["empty_cone",2],["snatch",2]]},{"seen":[]},{"seen":[]},{"seen":[]},{"seen":[]},{"seen":[]},{"seen":[]},{"seen":[]},{"seen":[]},{"seen":[]},{"seen":[]},{"seen":[]},{"seen":[]},{"seen":[]},{"seen":[]},{"seen":[]},{"seen":[]},{"seen":[]},{"seen":[]},{"seen":[]},{"seen":[]},{"seen":[]},{"seen":[]},{"seen":[]},{"seen":[["snatch",1],["empty_cone",1]]},{"seen":[]},{"seen":[]},{"seen":[]},{"seen":[]},{"seen":[]},{"seen":[]},{"seen":[]},{"seen":[["empty_cone",6],["snatch",6]]},{"seen":[]},{"seen":[]},{"seen":[]},{"seen":[]},{"seen":[]},{"seen":[["snatch",1]]},{"seen":[]},{"seen":[["snatch",6],["empty_cone",5]]},{"seen":[]},{"seen":[]},{"seen":[]},{"seen":[["snatch",1]]},{"seen":[]},{"seen":[]},{"seen":[]},{"seen":[["snatch",1]]},{"seen":[]},{"seen":[]},{"seen":[]},{"seen":[]},{"seen":[]},{"seen":[]},{"seen":[["snatch",1]]},{"seen":[]},{"seen":[]},{"seen":[]},{"seen":[]},{"seen":[]},{"seen":[]},{"seen":[]},{"seen":[["snatch",1]]},{"seen":[]},{"seen":[]},{"seen":[["snatch",1]]},{"seen":[]},{"seen":[]},{"seen":[]},{"seen":[]},{"seen":[]},{"seen":[]},{"seen":[]},{"seen":[]},{"seen":[]},{"seen":[]},{"seen":[]},{"seen":[]},{"seen":[]},{"seen":[]},{"seen":[]},{"seen":[]},{"seen":[]},{"seen":[]},{"seen":[]},{"seen":[["empty_cone",4],["snatch",3]]},{"seen":[]},{"seen":[]},{"seen":[]},{"seen":[]},{"seen":[["snatch",1]]},{"seen":[]}]}
