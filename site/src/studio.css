/* The delay keeps a quick save from making it flash. */
.easel[inert] { opacity: 0.5; transition: opacity 0.1s 0.15s }
