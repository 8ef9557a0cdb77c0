ol { display: grid; gap: .6rem; margin: 1rem 0; padding-left: 1.4rem; font: 1rem/1.4 var(--font-heading) }
li { margin: 0 }
mark { padding: 0 .25em; background: var(--wash); color: var(--crayon) }
p { margin: 0 0 1rem; color: var(--soft-ink) }
.flag { vertical-align: -.15em }
