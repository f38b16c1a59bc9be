h2 { outline: none }
.ada, .otto { color: var(--who) }
ol { margin: 0.6rem 0; padding-left: 1.2rem }
li + li { margin-top: 0.4rem }
