<svg xmlns="http://www.w3.org/2000/svg" viewBox="0 0 32 32"><path d="M16 18v13M16 30c0-5 4-8 9-8" fill="none" stroke="#2c6b4a" stroke-width="3"/><path d="M7 3l6 4 3-6 3 6 6-4v8a9 9 0 0 1-18 0z" fill="#d9467a"/></svg>
