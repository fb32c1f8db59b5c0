{
  "width":90,
  "height":10,
  "regions":[
    {"x":0,"y":0,"width":30,"height":10},
    {"x":30,"y":0,"width":30,"height":10},
    {"x":60,"y":0,"width":30,"height":10}
  ],
  "layers":[
    {"name":"main","keys":[
      {"label":"a","types":"a","next_layer":0},
      {"label":"^","next_layer":1},
      {"label":"<","sends":"undo","next_layer":0}
    ]},
    {"name":"up","keys":[
      {"label":"\"","types":"\"","next_layer":0},
      {"label":"","next_layer":1},
      {"label":"<","sends":"undo","next_layer":1}
    ]},
    {"name":"lost","keys":[
      {"label":"z","types":"z","next_layer":0},
      {"label":"","next_layer":2},
      {"label":"","next_layer":2}
    ]}
  ],
  "characters":[
    {"text":"a","reachable":true,"taps":[0]},
    {"text":"\"","reachable":true,"taps":[1,0]},
    {"text":"z","reachable":false}
  ],
  "lists":[
    {"name":"words.txt","words":[
      {"word":"a\"","line":1,"taps":[0,1,0]},
      {"word":"ab","line":3,"missing":["b"]}
    ]}
  ],
  "untypable":[
    {"text":"b","needed_by":["ab"]},
    {"text":"z","needed_by":[]}
  ]
}
