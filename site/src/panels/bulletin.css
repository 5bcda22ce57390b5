.bulletin { display: grid; justify-items: start; gap: 4px }

p {
  margin: 0;
  padding: 5px 10px;
  background: var(--paper);
  border-radius: 8px;
  box-shadow: 0 1px 4px rgb(0 0 0 / 0.3);
  font-size: 0.85rem;
  line-height: 1.3;
  animation: arrive 0.3s;
}

.good { background: #dcf3dc }
.bad { background: #fcdcd6 }

@keyframes arrive { from { opacity: 0; translate: -12px 0 } }
