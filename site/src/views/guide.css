ul { display: grid; grid-template-columns: repeat(auto-fit, minmax(min(16rem, 100%), 1fr)); gap: 0.5rem 1rem; padding: 0 }
li { display: flex; gap: 0.6rem; align-items: center; margin: 0; font-size: 0.8rem }
i { display: grid; flex: none; place-content: center; width: 26px; height: 26px; border-radius: 13px; font-size: 1rem; font-style: normal; font-weight: 700 }
.sign-ground { background: conic-gradient(#f2e0bf 40%, #b8957a 0 60%, #f2e0bf 0) }
.sign-stop { background: #f5a81c }
.sign-star { color: #f08c00; font-size: 1.6rem }
.sign-blocked { background: #5b4a5e; color: white }
.sign-patience { height: 9px; border: 2px solid #33222b; background: linear-gradient(90deg, #7fe0a0 65%, #33222b 0) }
.sign-paid { background: #f5c04a }
.sign-followed { height: 13px; border: 2px solid #33222b; border-radius: 50%; background: #ffe066 }
.sign-sent { background: #dc3b2e; color: white }
