.tier { display: grid; grid-template-columns: auto minmax(0, 2fr) auto minmax(0, 1fr) auto; align-items: center; gap: 0.5rem }
.tier span { white-space: nowrap }
fieldset > button { justify-self: start }
