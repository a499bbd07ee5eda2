.toolbar { display: flex; gap: 6px; margin-top: auto; }
.tool { flex: auto; padding-inline: 8px; border: 2px solid #b9cbe055; background: none; color: white; box-shadow: none; }
.tool:hover { background: #ffffff20; }
