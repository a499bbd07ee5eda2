.almanac { display: grid; gap: 6px; }
.opponent { margin: 2px 0 0; font-size: 20px; color: var(--gold); }
p { margin: 0; font-size: 15px; line-height: 1.25; }
strong { color: white; }

.score { display: flex; align-items: center; justify-content: space-between; margin-top: 4px; }
ol { display: flex; gap: 5px; margin: 0; padding: 0; list-style: none; }
li { display: grid; place-items: center; width: 29px; height: 29px; margin: 0; border: 2px solid #b9cbe055; border-radius: 50%; line-height: 1; }
.current { border-color: white; color: white; }
.won { background: var(--sky); color: var(--night); }
.lost { background: var(--gold); color: var(--night); }
