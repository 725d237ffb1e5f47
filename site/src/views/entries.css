.blank { margin: 48px 32px; color: var(--muted-foreground); font: italic 17px/1.45 var(--serif); text-align: center; }

.entry { display: flex; align-items: start; gap: 16px; padding: 16px 20px; border-bottom: 1px solid var(--rule); font-family: var(--serif); }
h3 { margin: 0; font-size: 19px; line-height: 1.2; }
.facts { display: flex; align-items: center; gap: 5px; margin: 2px 0 4px; color: #6b604a; font: 12px var(--font-sans); }
.words { margin: 0; font-size: 15.5px; line-height: 1.35; }
.postscript { margin: 6px 0 0; color: var(--scarf); font-size: 15px; font-style: italic; line-height: 1.3; }

.fly-back { display: grid; gap: 4px; width: auto; padding: 0; background: none; color: var(--scarf); font: 12px var(--font-sans); text-align: center; }
.picture { flex: none; rotate: -1.5deg; }
.picture.tilted { rotate: 1.5deg; }
.fly-back:hover { text-decoration: underline; }
