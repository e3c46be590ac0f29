.warehouse {
  display: grid;
  grid-template-rows: auto 1fr;
  gap: 20px;
  min-height: 100dvh;
  max-width: 1400px;
  margin: 0 auto;
  padding: 18px 28px 24px;
  background: none;
}

main { display: grid; grid-template-columns: minmax(0, 1fr) 320px; gap: 28px }

.stage { container-type: size; display: grid; place-items: center }
.loading { display: flex; align-items: center; gap: 10px; color: #c3cbdc; font-size: 1.1rem }
.floor { display: grid; grid-template-rows: 1fr auto; gap: 12px }

aside { display: flex; flex-direction: column; gap: 16px }
