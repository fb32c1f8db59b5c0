{
  "width":130,
  "height":50,
  "regions":[
    {"x":0,"y":0,"width":30,"height":50},
    {"x":30,"y":0,"width":70,"height":50},
    {"x":100,"y":0,"width":30,"height":50}
  ],
  "layers":[
    {"name":"main","keys":[
      {"label":"a","types":"a","next_layer":0},
      {"label":"b","types":"b","next_layer":0},
      {"label":"c","types":"c","next_layer":0}
    ]}
  ],
  "characters":[
    {"text":"a","reachable":true,"taps":[0]},
    {"text":"b","reachable":true,"taps":[1]},
    {"text":"c","reachable":true,"taps":[2]}
  ],
  "lists":[
    {"name":"words.txt","words":[
      {"word":"cab","line":1,"taps":[2,0,1]}
    ]}
  ],
  "untypable":[]
}
