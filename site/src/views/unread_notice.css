.notice { display: flex; flex: none; align-items: center; gap: 4px 8px; padding: 0 20px; background: #f8dfc4; }
p { flex: 1; margin: 0; font-size: 14px; line-height: 1.25; }

@container (width < 660px) {
  .notice { padding: 0 12px; }
}

.stacked { flex-wrap: wrap; align-content: center; }
.stacked p { flex-basis: 100%; }
