.board { cursor: pointer }

.crate, .keeper { transition: transform 0.16s ease-out }
.crate { transition-delay: calc(var(--order) * var(--ripple)) }

/* When the room is cleared, a wave runs across its crates. */
svg.board.cleared {
  box-shadow: 0 0 70px #5fe3a133, 0 0 0 3px var(--good);
  transition: box-shadow 0.5s 0.4s;
}
.cleared .hop { animation: hop 0.45s calc(0.45s + var(--column) * 70ms) ease-in-out }

@keyframes hop { 40% { transform: translateY(-16px) scale(1.12) } }
