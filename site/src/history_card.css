.history { margin: 0; padding: 0 0 0 0.3rem; list-style: none }
li { position: relative; margin: 0; padding: 0 0 1.1rem 1.1rem; border-left: 2px solid var(--border) }
li:last-child { padding-bottom: 0; border-color: transparent }
li::before { content: ""; position: absolute; top: 0; left: -6px; width: 10px; height: 10px; border-radius: 50%; background: var(--primary) }
p { margin: 0; overflow-wrap: anywhere }
.action { margin-top: -0.45rem }
.fact, .cleared { font-size: 0.92rem }
.cleared { color: var(--rust); font-weight: 600 }
