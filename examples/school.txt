# A keyboard for classes in English, French and Spanish.

key [space] types " "
key [⌫]     sends backspace
key [enter] sends enter
key [⇧]     opens shift
key [áé]    opens accents
key [123]   opens numbers
key [abc]   opens main

layer main
[ q ][ w ][ e ][ r ][ t ][ y ][ u ][ i ][ o ][ p ]
  [ a ][ s ][ d ][ f ][ g ][ h ][ j ][ k ][ l ]
[  ⇧  ][ z ][ x ][ c ][ v ][ b ][ n ][ m ][  ⌫   ]
[ 123 ][ áé ][        space        ][ ' ][ enter ]

layer shift returns to main
[ Q ][ W ][ E ][ R ][ T ][ Y ][ U ][ I ][ O ][ P ]
  [ A ][ S ][ D ][ F ][ G ][ H ][ J ][ K ][ L ]
[  ⇧  ][ Z ][ X ][ C ][ V ][ B ][ N ][ M ][  ⌫   ]
[ 123 ][ áé ][        space        ][ " ][ enter ]
key [⇧] opens main

layer accents returns to main
[ à ][ è ][ é ][ ê ][ ë ][ ü ][ ú ][ í ][ ó ][ ô ]
  [ á ][ â ][ ´ ][ ` ][ ^ ][ ¨ ][ ù ][ î ][ ï ]
[  ⇧  ][   ][   ][ ç ][   ][   ][ ñ ][   ][  ⌫   ]
[ 123 ][ abc][        space        ][   ][ enter ]
key [´] changes next "aá eé ií oó uú AÁ EÉ IÍ OÓ UÚ"
key [`] changes next "aà eè uù AÀ EÈ UÙ"
key [^] changes next "aâ eê iî oô uû AÂ EÊ IÎ OÔ UÛ"
key [¨] changes next "eë iï uü yÿ EË IÏ UÜ YŸ"

layer numbers
[ 1 ][ 2 ][ 3 ][ 4 ][ 5 ][ 6 ][ 7 ][ 8 ][ 9 ][ 0 ]
  [ - ][ + ][ = ][ / ][ ( ][ ) ][ [ ][ ] ][ % ]
[     ][ . ][ , ][ ? ][ ! ][ ¿ ][ ¡ ][ : ][  ⌫   ]
[ abc ][ áé ][        space        ][ ' ][ enter ]
