textarea { min-height: 8rem }
form > button { width: 100% }
