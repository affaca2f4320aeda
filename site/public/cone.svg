<svg xmlns="http://www.w3.org/2000/svg" viewBox="0 0 32 32"><path d="M8 13h16l-8 19z" fill="#d9963f"/><circle cx="16" cy="9" r="9" fill="#f591b2"/></svg>
