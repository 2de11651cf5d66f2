.portrait { display: block; width: 100% }
.cameo { border-radius: 50%; background: #9db4c4 }
.cameo .eyes { animation: none }

.dots, .line { fill: none; stroke-linecap: round }
.line { stroke: #2c1710; stroke-width: 1.6 }

.eyes {
  stroke: #1c120d;
  stroke-width: 4.5;
  transform-origin: 46px 57px;
  animation: blink 7s infinite;
}

.figure { transform: translate(4px, 5px); transition: transform 0.25s }
.backing .figure { transform: translate(-2px, 0) }

.paddle { transform: translateY(100px); transition: transform 0.3s cubic-bezier(0.3, 1.2, 0.6, 1) }
.backing .paddle { transform: translateY(3px) }
.paddle text { fill: var(--aye); font-size: 10px; font-weight: 700; text-anchor: middle }

@keyframes blink {
  0%, 97%, 100% { transform: none }
  98.5% { transform: scaleY(0.1) }
}
