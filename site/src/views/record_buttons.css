.record-buttons { display: flex; justify-content: end }
