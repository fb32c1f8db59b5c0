{
  "width":300,
  "height":100,
  "regions":[
    {"x":0,"y":0,"width":100,"height":100},
    {"x":100,"y":0,"width":100,"height":100},
    {"x":200,"y":0,"width":100,"height":100}
  ],
  "layers":[
    {"name":"main","keys":[
      {"label":"a","types":"a","next_layer":0},
      {"label":"^","changes_next":{"a":"â"},"next_layer":0},
      {"label":"1","next_layer":1}
    ]},
    {"name":"numbers","keys":[
      {"label":"2","types":"2","next_layer":0},
      {"label":"^","types":"^","next_layer":0},
      {"label":"1","types":"1","next_layer":0}
    ]}
  ],
  "characters":[
    {"text":"a","reachable":true,"taps":[0]},
    {"text":"2","reachable":true,"taps":[2,0]},
    {"text":"^","reachable":true,"taps":[2,1]},
    {"text":"1","reachable":true,"taps":[2,2]},
    {"text":"â","reachable":true,"taps":[1,0]}
  ],
  "lists":[
    {"name":"words.txt","words":[
      {"word":"â1","line":1,"taps":[1,0,2,2]},
      {"word":"2^","line":2,"taps":[2,0,2,1]}
    ]}
  ],
  "untypable":[]
}
