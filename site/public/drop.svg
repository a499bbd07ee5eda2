<svg xmlns="http://www.w3.org/2000/svg" viewBox="0 0 32 32"><path d="M16 3C10 12 7 16 7 20a9 9 0 0 0 18 0c0-4-3-8-9-17Z" fill="#2f8fdc" stroke="#1d1a20" stroke-width="3" stroke-linejoin="round"/></svg>
