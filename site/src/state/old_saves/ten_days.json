{"seed":3,"kit":{"tricks":["snatch","empty_cone"],"paddle":"short","helpers":[]},"spent":0,"ledger":[{"visitors":220,"buyers":7,"watchers":0,"passed":213,"walked_away":0,"takings":70},{"visitors":260,"buyers":7,"watchers":0,"passed":253,"walked_away":0,"takings":70},{"visitors":300,"buyers":7,"watchers":0,"passed":293,"walked_away":0,"takings":70},{"visitors":220,"buyers":8,"watchers":0,"passed":212,"walked_away":0,"takings":80},{"visitors":440,"buyers":6,"watchers":0,"passed":434,"walked_away":0,"takings":60},{"visitors":270,"buyers":5,"watchers":0,"passed":265,"walked_away":0,"takings":50},{"visitors":350,"buyers":12,"watchers":0,"passed":338,"walked_away":0,"takings":120},{"visitors":420,"buyers":6,"watchers":0,"passed":414,"walked_away":0,"takings":60},{"visitors":470,"buyers":8,"watchers":0,"passed":462,"walked_away":0,"takings":80},{"visitors":600,"buyers":8,"watchers":0,"passed":592,"walked_away":0,"takings":80}],"memories":[{"seen":[]},{"seen":[]},{"seen":[]},{"seen":[]},{"seen":[]},{"seen":[]},{"seen":[]},{"seen":[]},{"seen":[]},{"seen":[]},{"seen":[]},{"seen":[]},{"seen":[]},{"seen":[]},{"seen":[]},{"seen":[]},{"seen":[]},{"seen":[]},{"seen":[]},{"seen":[]},{"seen":[]},{"seen":[]},{"seen":[]},{"seen":[]},{"seen":[]},{"seen":[]},{"seen":[]},{"seen":[]},{"seen":[]},{"seen":[]},{"seen":[]},{"seen":[]},{"seen":[]},{"seen":[]},{"seen":[]},{"seen":[]},{"seen":[]},{"seen":[]},{"seen":[]},{"seen":[]},{"seen":[]},{"seen":[]},{"seen":[]},{"seen":[]},{"seen":[]},{"seen":[]},{"seen":[]},{"seen":[]},{"seen":[]},{"seen":[]},{"seen":[]},{"seen":[]},{"seen":[]},{"seen":[]},{"seen":[]},{"seen":[]},{"seen":[]},{"seen":[]},{"seen":[]},{"seen":[]},{"seen":[]},{"seen":[]},{"seen":[]},{"seen":[]},{"seen":[]},{"seen":[]},{"seen":[]},{"seen":[]},{"seen":[]},{"seen":[]},{"seen":[]},{"seen":[]},{"seen":[]},{"seen":[]},{"seen":[]},{"seen":[]},{"seen":[]},{"seen":[]},{"seen":[]},{"seen":[]},{"seen":[]},{"seen":[]},{"seen":[]},{"seen":[]},{"seen":[]},{"seen":[]},{"seen":[]},{"seen":[]},{"seen":[]},{"seen":[]},{"seen":[]},{"seen":[]},{"seen":[]},{"seen":[]},{"seen":[]},{"seen":[]},{"seen":[]},{"seen":[]},{"seen":[]},{"seen":[]},{"seen":[]},{"seen":[]},{"seen":[]},{"seen":[]},{"seen":[]},{"seen":[]},{"seen":[]},{"seen":[]},{"seen":[]},{"seen":[]},{"seen":[]},{"seen":[]},{"seen":[]},{"seen":[]},{"seen":[]},{"seen":[]},{"seen":[]},{"seen":[]},{"seen":[]},{"seen":[]}]}
