.ignored, .in-metres, .later-lines, .replaced-lines { margin: 0; white-space: pre-wrap; overflow-wrap: anywhere; }
.fault { margin: 0; }

.refusal { grid-column: 1 / -1; padding: 1rem; }
.refusal p { margin: 0.5rem 0 0; }
