fieldset { display: grid; gap: 0.4rem }
textarea { min-height: 3.6rem }
/* If the text was changed in another tab, Stet quotes that version here. */
div:has(> label > textarea) { white-space: pre-wrap }
.choice-field { display: grid; grid-template-columns: 2.8rem 1fr; align-items: center }
.choice-field > div > input { width: 100% }
.choice-field:has(:checked) > div > input { border-color: var(--right); background: var(--right-wash) }
textarea.pasted { min-height: 9rem; max-height: 40vh }
.roomy-dialog { width: 40rem }
p, pre { margin: 0 }
