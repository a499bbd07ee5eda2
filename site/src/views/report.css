.report { display: grid; gap: 12px; outline: none; rotate: -0.7deg; animation: appear 1s; }
h2 { margin: 4px 0 0; font-size: 25px; outline: none; }
.winner { padding-top: 14px; border-top: 2px solid var(--black); font-size: 29px; color: #1f6aa5; }
p, dl, dd { margin: 0; line-height: 1.3; }
dl { display: block; }
dt { font-size: 16px; font-weight: bold; color: var(--black); }
dd + dt { margin-top: 8px; }
.aside { font-size: 15px; font-style: italic; color: var(--pencil); }
