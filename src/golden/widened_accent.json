{
  "width":160,
  "height":90,
  "regions":[
    {"x":0,"y":0,"width":80,"height":45},
    {"x":80,"y":0,"width":80,"height":45},
    {"x":43,"y":45,"width":75,"height":45}
  ],
  "layers":[
    {"name":"main","keys":[
      {"label":"か","types":"か","next_layer":0},
      {"label":"き","types":"き","next_layer":0},
      {"label":"゛","changes_last":{"か":"が","き":"ぎ"},"next_layer":0}
    ]}
  ],
  "characters":[
    {"text":"か","reachable":true,"taps":[0]},
    {"text":"き","reachable":true,"taps":[1]},
    {"text":"が","reachable":true,"taps":[0,2]},
    {"text":"ぎ","reachable":true,"taps":[1,2]}
  ],
  "lists":[
    {"name":"words.txt","words":[
      {"word":"かぎ","line":1,"taps":[0,1,2]}
    ]}
  ],
  "untypable":[]
}
