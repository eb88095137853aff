.any-shortage { align-items: center; column-gap: 2.5rem }
