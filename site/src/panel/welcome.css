h2 { margin: auto 0 0.3rem; font: 700 2.3rem / 1.08 var(--font-heading); }
em { display: block; color: var(--taxi); }
p { margin: 0; color: #c5c8d4; font-size: 1.02rem; line-height: 1.5; }
strong { color: white; }
.invitation, .bookmark { color: var(--good); }
label { color: #c5c8d4; font-weight: 400; }
.onward { margin-top: 0.4rem; }
.onward + label { margin-bottom: auto; }

@media (max-width: 760px), (max-height: 520px) {
  h2 { font-size: 1.55rem; }
  p { font-size: 0.95rem; line-height: 1.4; }
}

/* Hail a cab has to be in view with no scrolling. style.css has the same condition. */
@media (max-width: 760px) and (max-height: 720px) and (orientation: portrait), (max-height: 400px) {
  h2 { margin-bottom: 0; font-size: 1.25rem; }
  p { font-size: 0.85rem; line-height: 1.3; }
  .onward { margin-top: 0; }
}
