{
  "width":600,
  "height":100,
  "regions":[
    {"x":0,"y":0,"width":100,"height":100},
    {"x":100,"y":0,"width":100,"height":100},
    {"x":200,"y":0,"width":100,"height":100},
    {"x":300,"y":0,"width":100,"height":100},
    {"x":400,"y":0,"width":100,"height":100},
    {"x":500,"y":0,"width":100,"height":100}
  ],
  "layers":[
    {"name":"main","keys":[
      {"label":"ب","types":"ب","next_layer":0},
      {"label":"َ","types":"َ","next_layer":0},
      {"label":"N","changes_last":{"َ":"ً","ً":"َ","á":"̣"},"next_layer":0},
      {"label":"Q","changes_next":{"ָ":"ַ","e":"é"},"next_layer":0},
      {"label":"ָ","types":"ָ","next_layer":0},
      {"label":"e","types":"e","next_layer":0}
    ]}
  ],
  "characters":[
    {"text":"ب","reachable":true,"taps":[0]},
    {"text":"َ","reachable":true,"taps":[1]},
    {"text":"ָ","reachable":true,"taps":[4]},
    {"text":"e","reachable":true,"taps":[5]},
    {"text":"ً","reachable":true,"taps":[1,2]},
    {"text":"̣","reachable":false},
    {"text":"ַ","reachable":true,"taps":[3,4]},
    {"text":"é","reachable":true,"taps":[3,5]}
  ],
  "lists":[
    {"name":"words.txt","words":[
      {"word":"بً","line":1,"taps":[0,1,2]},
      {"word":"بَ","line":2,"taps":[0,1]},
      {"word":"é","line":3,"taps":[3,5]}
    ]}
  ],
  "untypable":[
    {"text":"̣","needed_by":[]}
  ]
}
