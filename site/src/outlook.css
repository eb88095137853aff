.any-shortage { align-items: center }
