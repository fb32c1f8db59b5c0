{
  "width":110,
  "height":40,
  "regions":[
    {"x":0,"y":0,"width":50,"height":40},
    {"x":50,"y":0,"width":60,"height":40}
  ],
  "layers":[
    {"name":"main","keys":[
      {"label":"a","types":"a","next_layer":1},
      {"label":"^","changes_next":{"o":"ô"},"next_layer":1}
    ]},
    {"name":"letters","keys":[
      {"label":"^","changes_next":{"o":"ô"},"next_layer":2},
      {"label":"oo","types":"oo","next_layer":2}
    ]},
    {"name":"tones","keys":[
      {"label":"´","changes_last":{"a":"á"},"next_layer":0},
      {"label":"","next_layer":2}
    ]}
  ],
  "characters":[
    {"text":"a","reachable":true,"taps":[0]},
    {"text":"oo","reachable":true},
    {"text":"ô","reachable":false},
    {"text":"á","reachable":true}
  ],
  "lists":[
    {"name":"words.txt","words":[
      {"word":"á","line":1,"missing":[]},
      {"word":"áa","line":2,"taps":[0,0,0,0]},
      {"word":"ôo","line":3,"taps":[1,1]},
      {"word":"ôô","line":4,"missing":["ô"]}
    ]}
  ],
  "untypable":[
    {"text":"ô","needed_by":["ôô"]}
  ]
}
