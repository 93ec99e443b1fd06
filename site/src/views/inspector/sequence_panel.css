.score { min-width: 3.2rem; padding: 0.15rem 0.4rem; border-radius: 0.4rem; background: var(--muted); color: var(--muted-foreground); font-weight: 500; text-align: center; }
.close-match { background: #ffc24b; color: #2b1d00; }
.excluded-match, .set_aside-match { color: var(--dependent); text-decoration: line-through; }
small { display: block; color: var(--muted-foreground); }
