{
  "width":100,
  "height":40,
  "regions":[
    {"x":0,"y":0,"width":50,"height":20},
    {"x":50,"y":0,"width":50,"height":20},
    {"x":11,"y":20,"width":17,"height":20},
    {"x":55,"y":20,"width":17,"height":20}
  ],
  "layers":[
    {"name":"main","keys":[
      {"label":"a","types":"a","next_layer":0},
      {"label":"b","types":"b","next_layer":0},
      {"label":"c","types":"c","next_layer":0},
      {"label":"d","types":"d","next_layer":0}
    ]}
  ],
  "characters":[
    {"text":"a","reachable":true,"taps":[0]},
    {"text":"b","reachable":true,"taps":[1]},
    {"text":"c","reachable":true,"taps":[2]},
    {"text":"d","reachable":true,"taps":[3]}
  ],
  "lists":[
    {"name":"words.txt","words":[
      {"word":"cd","line":1,"taps":[2,3]}
    ]}
  ],
  "untypable":[]
}
