# Lines like this one are comments.
key [space] types " "
key [del]   sends backspace
key [up]    opens shift

layer main
[ a ][ b ][ c ][ del ]
  [ up ][   space  ]

layer shift returns to main
[ A ][ B ][   ][ del ]
  [ up ][   space  ]
key [up] opens main
