{"morning":{"seed":3,"kit":{"tricks":["snatch","empty_cone"],"paddle":"short","helpers":[]},"spent":0,"ledger":[],"memories":[{"seen":[]},{"seen":[]},{"seen":[]},{"seen":[]},{"seen":[]},{"seen":[]},{"seen":[]},{"seen":[]},{"seen":[]},{"seen":[]},{"seen":[]},{"seen":[]},{"seen":[]},{"seen":[]},{"seen":[]},{"seen":[]},{"seen":[]},{"seen":[]},{"seen":[]},{"seen":[]},{"seen":[]},{"seen":[]},{"seen":[]},{"seen":[]},{"seen":[]},{"seen":[]},{"seen":[]},{"seen":[]},{"seen":[]},{"seen":[]},{"seen":[]},{"seen":[]},{"seen":[]},{"seen":[]},{"seen":[]},{"seen":[]},{"seen":[]},{"seen":[]},{"seen":[]},{"seen":[]},{"seen":[]},{"seen":[]},{"seen":[]},{"seen":[]},{"seen":[]},{"seen":[]},{"seen":[]},{"seen":[]},{"seen":[]},{"seen":[]},{"seen":[]},{"seen":[]},{"seen":[]},{"seen":[]},{"seen":[]},{"seen":[]},{"seen":[]},{"seen":[]},{"seen":[]},{"seen":[]},{"seen":[]},{"seen":[]},{"seen":[]},{"seen":[]},{"seen":[]},{"seen":[]},{"seen":[]},{"seen":[]},{"seen":[]},{"seen":[]},{"seen":[]},{"seen":[]},{"seen":[]},{"seen":[]},{"seen":[]},{"seen":[]},{"seen":[]},{"seen":[]},{"seen":[]},{"seen":[]},{"seen":[]},{"seen":[]},{"seen":[]},{"seen":[]},{"seen":[]},{"seen":[]},{"seen":[]},{"seen":[]},{"seen":[]},{"seen":[]},{"seen":[]},{"seen":[]},{"seen":[]},{"seen":[]},{"seen":[]},{"seen":[]},{"seen":[]},{"seen":[]},{"seen":[]},{"seen":[]},{"seen":[]},{"seen":[]},{"seen":[]},{"seen":[]},{"seen":[]},{"seen":[]},{"seen":[]},{"seen":[]},{"seen":[]},{"seen":[]},{"seen":[]},{"seen":[]},{"seen":[]},{"seen":[]},{"seen":[]},{"seen":[]},{"seen":[]},{"seen":[]},{"seen":[]},{"seen":[]}]},"plans":[{"counts":[5,2,1,1,1],"prices":[10,9,7,5,5]}]}