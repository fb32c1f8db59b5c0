{
  "width":260,
  "height":40,
  "regions":[
    {"x":0,"y":0,"width":50,"height":40},
    {"x":50,"y":0,"width":50,"height":40},
    {"x":100,"y":0,"width":60,"height":40},
    {"x":160,"y":0,"width":50,"height":40},
    {"x":210,"y":0,"width":50,"height":40}
  ],
  "layers":[
    {"name":"main","keys":[
      {"label":"a","types":"a","next_layer":0},
      {"label":"m","types":"m","next_layer":0},
      {"label":"qu","types":"qu","next_layer":0},
      {"label":"^","changes_next":{"a":"â"},"next_layer":0},
      {"label":"´","changes_last":{"a":"á","â":"ấ","u":"ú"},"next_layer":0}
    ]}
  ],
  "characters":[
    {"text":"a","reachable":true,"taps":[0]},
    {"text":"m","reachable":true,"taps":[1]},
    {"text":"qu","reachable":true,"taps":[2]},
    {"text":"â","reachable":true,"taps":[3,0]},
    {"text":"á","reachable":true,"taps":[0,4]},
    {"text":"ấ","reachable":true,"taps":[3,0,4]},
    {"text":"ú","reachable":false}
  ],
  "lists":[
    {"name":"words.txt","words":[
      {"word":"ấm","line":1,"taps":[3,0,4,1]},
      {"word":"quá","line":2,"taps":[2,0,4]},
      {"word":"qú","line":3,"taps":[2,4]},
      {"word":"mú","line":4,"missing":["ú"]},
      {"word":"mâm","line":5,"taps":[1,3,0,1]}
    ]}
  ],
  "untypable":[
    {"text":"ú","needed_by":["mú"]}
  ]
}
