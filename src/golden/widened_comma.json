{
  "width":230,
  "height":60,
  "regions":[
    {"x":0,"y":0,"width":70,"height":60},
    {"x":80,"y":0,"width":70,"height":60},
    {"x":160,"y":0,"width":70,"height":60}
  ],
  "layers":[
    {"name":"main","keys":[
      {"label":"a","types":"a","next_layer":0},
      {"label":",","types":",","next_layer":0},
      {"label":"b","types":"b","next_layer":0}
    ]}
  ],
  "characters":[
    {"text":"a","reachable":true,"taps":[0]},
    {"text":",","reachable":true,"taps":[1]},
    {"text":"b","reachable":true,"taps":[2]}
  ],
  "lists":[
    {"name":"words.txt","words":[
      {"word":"a,b","line":1,"taps":[0,1,2]}
    ]}
  ],
  "untypable":[]
}
