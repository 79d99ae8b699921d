li small { white-space: normal }
li a { font-weight: 600; text-decoration: none }
li a:hover { text-decoration: underline }
