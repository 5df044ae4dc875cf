@import "stet/look";

@palette { color: #1d5f80 }

:root { --font-size: 16px; --radius: 10px; --rust: #a63c12 }

main.flow { max-width: 68rem }

/* The calm, pale ground behind a job's headline. */
main .ground { display: grid; align-content: start; gap: 1rem; padding: clamp(1.1rem, 3vw, 1.75rem); border: 0; border-radius: 16px; background: #f0f2f2 }
main .ground-warning { background: #faf4e2 }
main .ground-danger { background: #faeee8 }
main .ground-success { background: #e8f4ea }
main .ground-primary { background: #e7f2f8 }
.ground > header { display: flex; align-items: center; gap: 0.4rem; margin: 0 }
.ground :is(h1, h2) { flex: 1; font-size: 1.15rem; letter-spacing: 0; overflow-wrap: anywhere }

.ground .badge { background: #fff }

.job-cards, .pair { display: grid; grid-template-columns: repeat(auto-fill, minmax(min(100%, 24rem), 1fr)); gap: 1rem }
.pair { align-items: start }
.job-cards { padding: 0; list-style: none }
.job-cards li { position: relative }
.job-cards h2 { margin: 0 }
@media (min-width: 52rem) { .job-cards { --headline-size: 1.9rem } }
.job-cards li:hover { box-shadow: 0 0 0 2px var(--primary) }
.job-cards h2 a { color: inherit; text-decoration: none }
.job-cards h2 a::after { content: ""; position: absolute; inset: 0; z-index: 1 }

/* This is pressed with a thumb, perhaps in a glove. */
.big { height: auto; min-height: 3.5rem; padding: 0.6rem 0.9rem; font-size: 1.1rem; font-weight: 700; white-space: normal }
.next-step { display: grid; grid-template-columns: repeat(auto-fill, minmax(min(100%, 16rem), 1fr)); gap: 0.6rem }
.next-step:not(:has(*)) { display: none }
.call { min-height: 3rem; height: auto; background: #fff; white-space: normal }
.answer .big, [role=combobox] { width: 100% }
#questions { scroll-margin-top: 4.5rem; outline: none }
.asking { border: 2px solid var(--primary) }
.outage { font-size: 1.15rem }
.request-form { max-width: none }
.switch { display: flex; align-items: center; gap: 0.6rem }
.fields { display: grid; grid-auto-flow: column; grid-auto-columns: minmax(0, 1fr); gap: 0.75rem }
.fields input { min-width: 0; width: 100% }

/* The margins put the thumbs' inner edges under the ends of the line in the drawing. */
.stretch-slider { --thumb-width: 28px; margin: 0 calc(100% * 60 / 380 - 28px) 0 calc(100% * 40 / 380 - 28px) }
.stretch-slider input::-webkit-slider-thumb { width: 28px; height: 28px }
.stretch-slider input::-moz-range-thumb { width: 28px; height: 28px }

.note { white-space: pre-line; overflow-wrap: anywhere }
.price { font-size: 1.35rem; font-weight: 700 }
.approvals .badge { font-size: 0.95rem }

.sign-in { width: 100%; max-width: 24rem; margin-inline: auto }
.signed-out { visibility: hidden }
.sign-in-again { width: 26rem; border: 0; background: none; box-shadow: none }
.sign-in-again[open] { display: grid; gap: 1rem }
.sign-in-again > .row { order: -1 }
.sign-in-again::backdrop { background: var(--background) }
fieldset[name=code] { display: contents }
