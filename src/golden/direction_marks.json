{
  "width":300,
  "height":100,
  "regions":[
    {"x":0,"y":0,"width":100,"height":100},
    {"x":100,"y":0,"width":100,"height":100},
    {"x":200,"y":0,"width":100,"height":100}
  ],
  "layers":[
    {"name":"main","keys":[
      {"label":"ب","types":"ب","next_layer":0},
      {"label":"ا","types":"ا","next_layer":0},
      {"label":"é","types":"é","next_layer":0}
    ]}
  ],
  "characters":[
    {"text":"ب","reachable":true,"taps":[0]},
    {"text":"ا","reachable":true,"taps":[1]},
    {"text":"é","reachable":true,"taps":[2]}
  ],
  "lists":[
    {"name":"words.txt","words":[
      {"word":"باب","line":1,"taps":[0,1,0]},
      {"word":"با","line":3,"taps":[0,1]},
      {"word":"é","line":4,"taps":[2]},
      {"word":"ب‌ا","line":5,"missing":["‌"]}
    ]}
  ],
  "untypable":[
    {"text":"‌","needed_by":["ب‌ا"]}
  ]
}
