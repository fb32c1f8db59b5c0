{
  "width":180,
  "height":40,
  "regions":[
    {"x":0,"y":0,"width":60,"height":40},
    {"x":60,"y":0,"width":60,"height":40},
    {"x":120,"y":0,"width":60,"height":40}
  ],
  "layers":[
    {"name":"main","keys":[
      {"label":"は","types":"は","next_layer":0},
      {"label":"゛","changes_last":{"は":"ば","ば":"ぱ","ぱ":"は"},"next_layer":0},
      {"label":"ん","types":"ん","next_layer":0}
    ]}
  ],
  "characters":[
    {"text":"は","reachable":true,"taps":[0]},
    {"text":"ん","reachable":true,"taps":[2]},
    {"text":"ば","reachable":true,"taps":[0,1]},
    {"text":"ぱ","reachable":true,"taps":[0,1,1]}
  ],
  "lists":[
    {"name":"words.txt","words":[
      {"word":"ぱん","line":1,"taps":[0,1,1,2]},
      {"word":"ばば","line":2,"taps":[0,1,0,1]},
      {"word":"はは","line":3,"taps":[0,0]}
    ]}
  ],
  "untypable":[]
}
