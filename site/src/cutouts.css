.ink { stroke: var(--ink); stroke-width: 2; stroke-linejoin: round; stroke-linecap: round; }

.line { fill: none; stroke-width: 1.7; }
.eyes, .studs { fill: none; stroke-width: 4.5; }
.blush { fill: none; stroke: #ef8f7c; stroke-width: 7; }

.black { fill: #352a30; }
.blue { fill: #35619f; }
.brown { fill: #8a5a3a; }
.ginger { fill: #c9622c; }
.gold { fill: #f0b934; }
.green { fill: #3f9563; }
.orange { fill: #ee8330; }
.pink { fill: #f2b3c6; }
.purple { fill: #7d4597; }
.red { fill: #cb3a32; }
.silver { fill: #dcdfe4; }
.skin { fill: #f7d0a8; }
.sky { fill: #a9d6ea; }
.slate { fill: #8497ab; }
.tan { fill: #d9a868; }
.white { fill: #fffdf6; }
.yellow { fill: #ffdf5a; }

.portrait { display: block; width: 100%; height: 100%; border-radius: 50%; background: #f3e2b8; }
