{
  "width":300,
  "height":100,
  "regions":[
    {"x":0,"y":0,"width":112,"height":100},
    {"x":112,"y":0,"width":188,"height":100}
  ],
  "layers":[
    {"name":"main","keys":[
      {"label":"ą","types":"ą","next_layer":0},
      {"label":"s","types":"s","next_layer":0}
    ]},
    {"name":"spare","keys":[
      {"label":"ą́","types":"ą́","next_layer":1},
      {"label":"abc","next_layer":0}
    ]}
  ],
  "characters":[
    {"text":"ą","reachable":true,"taps":[0]},
    {"text":"s","reachable":true,"taps":[1]},
    {"text":"ą́","reachable":false}
  ],
  "lists":[
    {"name":"words.txt","words":[
      {"word":"są́","line":1,"missing":["́"]},
      {"word":"są","line":2,"taps":[1,0]}
    ]}
  ],
  "untypable":[
    {"text":"́","needed_by":["są́"]},
    {"text":"ą́","needed_by":[]}
  ]
}
