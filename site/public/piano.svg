<svg xmlns="http://www.w3.org/2000/svg" viewBox="0 0 32 32"><g transform="rotate(12 16 16)"><path fill="#7b4034" d="M4 4h24v25h-4v-4H8v4H4z"/><path fill="#fffdf6" d="M5 13h22v8H5z"/><path stroke="#33263a" stroke-width="2" d="M9 13v5m4-5v5m6-5v5m4-5v5"/></g></svg>
