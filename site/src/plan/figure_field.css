/* It's raised above the link that covers its row. */
input { position: relative; z-index: 1; width: 4.5rem; min-height: 0; padding-block: 0.15rem; text-align: end }
