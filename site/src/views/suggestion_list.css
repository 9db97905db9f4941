/* A long lesson has hundreds of rows, which mustn't push the questions out of reach. */
.rows { max-height: 16.5rem; margin-inline: -0.5rem; padding: 0.15rem 0.5rem; overflow-y: auto; }
