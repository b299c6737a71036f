h2 { outline: none }
ol, details { margin-block: 1rem }
li + li { margin-top: 0.6rem }
