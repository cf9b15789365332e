section { display: grid; grid-template-columns: minmax(0, 1fr); gap: 5px; padding: 8px 12px; border-radius: 4px; background: var(--paper); box-shadow: var(--lifted) }
.heading { display: flex; flex-wrap: wrap; justify-content: space-between; align-items: center; gap: 4px }
h2 { margin: 0; color: var(--stem); font-size: 1.1rem }
button { min-height: 30px; padding: 0 10px; border: 1px solid; background: none; color: var(--red); font-size: .9rem }

.balance { display: grid; grid-template-columns: 6fr 7fr; gap: 14px; font-size: .88rem; line-height: 1.25 }
dl { display: flex; flex-direction: column; gap: 0; margin: 0 }
dl div { display: flex; justify-content: space-between; gap: 6px }
dt, dd { margin: 0; color: inherit; font: inherit }
dd { white-space: nowrap }
.total { margin-top: auto; border-top: 1px solid; border-bottom: 3px double; color: var(--red); font-weight: bold }
