.deck { margin: 0; padding: 1rem 1.25rem .75rem; color: #dbe4ec; background: #2b3642; border-radius: var(--radius); print-color-adjust: exact }
.lane { display: flex; height: 5rem; padding-block: .6rem; border-block: 2px dashed #ffffff50 }

/* With no size or padding of their own, these are as wide as their share of the meters. */
.truck, .gap, .needed, .excess { flex-basis: 0; min-width: 0 }

.truck { display: flex; align-items: center; container-type: inline-size }
.trailer {
  flex: 1; align-self: stretch; min-width: 0; margin-inline-start: min(4px, 5cqw); overflow: hidden;
  display: grid; place-content: center; text-align: center; white-space: nowrap;
  font-size: .85rem; line-height: 1.25; color: #16222e; border-radius: 3px;
  background: repeating-linear-gradient(90deg, #f4f7fa 0 14px, #e4eaf0 14px 15px);
}
.trailer b { overflow: hidden; text-overflow: ellipsis; font-family: ui-monospace, monospace }
.cab {
  width: min(2.25rem, 18cqw); height: 86%; margin-inline-start: min(3px, 3cqw); border-radius: 3px 10px 10px 3px;
  background: linear-gradient(90deg, #4aa3f0 0 58%, #c9e6ff 58% 80%, #4aa3f0 80%);
}
@container (width < 6rem) { .trailer b { display: none } }
@container (width < 2.75rem) { .trailer span { display: none } }

.gap { background: repeating-linear-gradient(-45deg, #ff8a7a55 0 6px, transparent 6px 14px); outline: 1px dashed #ff8a7a; outline-offset: -2px; border-radius: 3px }
.ruler { display: flex; height: .5rem; margin-top: .6rem }
.needed { background: var(--lane-yellow) }
.excess { background: repeating-linear-gradient(-45deg, #7fe0c0 0 3px, transparent 3px 6px) }

figcaption { display: flex; justify-content: space-between; margin-top: .35rem; font-size: .875rem; font-weight: 600; color: inherit }
.needed-label { color: var(--lane-yellow) }
.excess-label { color: #7fe0c0 }
.gap-label { color: #ffa99d }
