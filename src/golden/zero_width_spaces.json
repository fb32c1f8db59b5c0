{
  "width":300,
  "height":100,
  "regions":[
    {"x":0,"y":0,"width":100,"height":100},
    {"x":100,"y":0,"width":100,"height":100},
    {"x":200,"y":0,"width":100,"height":100}
  ],
  "layers":[
    {"name":"main","keys":[
      {"label":"a","types":"a","next_layer":0},
      {"label":"e","sends":"enter","next_layer":0},
      {"label":"z","types":"​","next_layer":0}
    ]}
  ],
  "characters":[
    {"text":"a","reachable":true,"taps":[0]},
    {"text":"​","reachable":true,"taps":[2]}
  ],
  "lists":[
    {"name":"words.txt","words":[
      {"word":"a","line":1,"taps":[0]}
    ]}
  ],
  "untypable":[]
}
