/* It hangs from the top, so that the field stays still as the sample comes and goes. */
.book { margin-top: min(8dvh, 4vw); max-height: calc(100dvh - 2 * min(8dvh, 4vw)) }

p { margin: 0; color: var(--ink); overflow-wrap: anywhere }
h3 { margin: 1rem 0 .2rem; font: bold 1.1rem/1.3 var(--font-heading) }
section { outline: none }
button { flex: none }

form { display: grid; gap: .6rem; max-width: none; margin: .8rem 0 0 }
fieldset { display: grid; gap: .3rem; margin: 0; padding: 0; border: 0 }
label { font-weight: normal }
.written label { margin-block: .5rem }
mark { padding: 0 .25em; background: var(--wash); color: var(--crayon); font-weight: bold }

.entry, .verdict, .preview, li { display: flex; align-items: center; gap: .7rem }
.entry input { flex: 1; min-width: 0; border: 2px solid var(--twine); font: 1rem var(--font-heading) }

.verdict { min-height: 4rem; margin-top: .5rem }
.verdict p { color: var(--anansi); font: .95rem/1.25 var(--font-heading) }
.judge { flex: none; width: 84px; overflow: hidden }

.preview { flex-wrap: wrap; margin-top: .5rem }
.sample { flex: 1 16rem; font: italic 1.05rem/1.3 var(--font-heading) }

ul { margin: 0; padding: 0 }
li { justify-content: space-between; margin: 0; padding-block: .35rem }
li + li { border-top: 2px dashed #e3cfa6 }
.wording { font: 1rem/1.25 var(--font-heading) }
small { color: var(--crayon); font-weight: bold }
