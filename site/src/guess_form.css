form { max-width: none; gap: .7rem }
.picker { display: flex; align-items: center; gap: .6rem }
.who { display: flex; flex: 1; flex-wrap: wrap; align-items: center; gap: 0 .6rem; min-width: 0; overflow-wrap: anywhere }
.segmented { flex: none }
.segmented button { width: clamp(2.4rem, 7vw, 4rem); height: 2.3rem; font-size: 1.05rem; font-weight: 700 }
.segmented [aria-pressed=true] { background: var(--signal); color: #10241b }
