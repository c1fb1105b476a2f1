.partners { display: grid; grid-template-columns: repeat(auto-fill, minmax(min(100%, 26rem), 1fr)); gap: 1rem; padding: 0; list-style: none }
.partner { display: flex; flex-direction: column; gap: 1rem; margin: 0 }
.partner h2 { font-size: 1.2rem }
.partner .badge { font-size: 0.95rem }
.more { margin-inline: auto }
.action { align-self: start; margin-top: auto }
