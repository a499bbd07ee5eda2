.help { width: min(700px, 100vw - 20px); max-width: none; background: var(--paper); color: var(--black); }
h2 { font-size: 30px; outline: none; }
p { line-height: 1.35; color: var(--black); }
.examples { display: grid; grid-template-columns: repeat(4, 1fr); gap: 10px; }
figure { margin: 0; text-align: center; }
figure svg { width: 100%; max-width: 110px; margin-inline: auto; }
figcaption { font-size: 14px; font-style: italic; line-height: 1.2; color: var(--pencil); }
