textarea { min-height: 8rem }
form > button { width: 100% }
hgroup a { font-weight: 600 }
